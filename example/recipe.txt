# The characters that my language allows in names.
include Letter Digit Connector
exclude Deprecated
