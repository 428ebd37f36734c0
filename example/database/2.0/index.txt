edition 2.0
1ca7945bdbacfae6c0e881a4d47d377a4014c51a3e4c2994958230452daf7715  letters.txt
bab37d81744444dcb2becf36bc2d947527ea3ec30eb42a4660ee644ac052ea5f  others.txt
end 2
