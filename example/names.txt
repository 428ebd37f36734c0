total_2
größe
длина
合計
ŉaam
ſum
ოდენობა
price€
