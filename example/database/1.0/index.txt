edition 1.0
e05bbc8976cadc056f185fceca85548401b486811df06ef360369d74e66694fd  letters.txt
bdfedd23fe022814ab5a508dc137f8cb9bf98c029733f2c2145445b5ad7c8d6f  others.txt
end 2
