edition 2.0
0041..005A Letter  # Latin
0061..007A Letter
00C0..00D6 Letter
00D8..00F6 Letter
00F8..024F Letter
03B1..03C9 Letter  # Greek
0410..044F Letter  # Cyrillic
4E00..9FFF Letter  # Han
10D0..10FA Letter  # Georgian
end 9
