edition 1.0
0030..0039 Digit
005F Connector
0149 Deprecated
end 3
