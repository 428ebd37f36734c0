edition 2.0
0030..0039 Digit
005F Connector
0149 Deprecated
017F Deprecated
end 4
