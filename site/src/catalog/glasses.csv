name,family,density,stiffness,softens_at,measured_from,measured_to,coefficient,rise,silica,boria,alumina,alkalis,alkaline_earths,heavy_oxides
Aster 33,Alkali-free,2.52,86,775,-60,760,2.85,0.30,58,11,19,0,12,0
Birch 35,Alkali-free,2.43,85,720,-60,700,3.20,0.18,61,10,17,0,12,0
Cirrus 33,Alkali-free,2.39,89,655,20,640,2.95,0.27,58,11,16,0,15,0
Dunlin 37,Alkali-free,2.38,70,680,-50,660,3.50,0.12,62,7,18,0,13,0
Egret 36,Alkali-free,2.52,75,730,-60,300,3.05,0.36,64,10,15,0,11,0
Fulmar 40,Alkali-free,2.72,71,765,-60,750,3.75,0.16,60,8,19,0,13,0
Garnet 31,Alkali-free,2.64,81,665,-80,650,2.60,0.34,67,7,15,0,11,0
Heron 45,Alkali-free,2.53,81,710,-60,690,4.20,0.20,62,8,17,0,13,0
Iris 36,Alkali-free,2.39,79,655,-40,640,3.30,0.25,65,8,16,0,11,0
Juniper 49,Alkali-free,2.36,83,775,0,760,4.60,0.18,59,11,16,0,14,0
Kestrel 33,Borosilicate,2.26,67,525,-80,510,3.25,0.02,78,12,4,6,0,0
Larch 29,Borosilicate,2.38,56,545,-60,530,2.80,0.10,79,13,2,6,0,0
Merlin 36,Borosilicate,2.38,65,600,-60,300,3.40,0.14,79,13,2,6,0,0
Nimbus 40,Borosilicate,2.20,57,510,-60,490,3.90,0.05,79,16,2,3,0,0
Osprey 33,Borosilicate,2.28,61,595,-60,580,3.05,0.20,73,16,4,7,0,0
Petrel 45,Borosilicate,2.16,62,520,20,500,4.40,0.08,78,13,5,4,0,0
Quill 50,Sealing,2.41,62,520,-80,500,4.90,0.04,73,17,4,5,1,0
Rowan 51,Sealing,2.29,55,460,-60,440,5.20,-0.05,62,20,8,9,1,0
Sorrel 47,Sealing,2.42,52,495,-60,480,4.60,0.10,72,18,4,5,1,0
Teal 53,Sealing,2.21,52,520,-60,500,5.50,-0.12,70,19,5,5,1,0
Umber 52,Sealing,2.31,50,540,20,520,5.05,0.12,71,17,4,7,1,0
Vesper 36,Sealing,2.49,56,485,-60,470,3.50,0.06,69,18,4,8,1,0
Willow 79,Aluminosilicate,2.65,73,580,-60,560,7.30,0.40,55,2,20,14,9,0
Yarrow 87,Aluminosilicate,2.68,77,620,-60,600,8.20,0.35,59,3,19,11,8,0
Zephyr 69,Aluminosilicate,2.62,92,565,-60,550,6.20,0.50,56,4,20,12,8,0
Alder 34,Aluminosilicate,2.56,78,570,-60,550,3.00,0.31,63,1,19,10,7,0
Bramble 53,Aluminosilicate,2.53,94,565,-60,550,5.10,0.15,64,0,16,13,7,0
Cedar 92,Aluminosilicate,2.62,88,675,0,300,8.80,0.30,61,4,16,11,8,0
Dipper 37,Aluminosilicate,2.78,89,660,-60,640,3.40,0.20,57,4,20,12,7,0
Ember 90,Soda-lime,2.48,68,545,-60,530,8.50,0.35,71,0,3,13,13,0
Fennel 95,Soda-lime,2.53,71,535,-40,520,8.90,0.40,75,0,2,12,11,0
Gannet 100,Soda-lime,2.61,68,550,20,530,9.40,0.45,75,0,1,13,11,0
Hazel 84,Soda-lime,2.44,73,560,-60,540,8.00,0.30,76,0,0,13,11,0
Ibis 68,Barium crown,3.14,90,605,-60,590,6.00,0.55,46,10,3,5,32,4
Jasper 73,Barium crown,3.17,81,675,-30,300,6.70,0.40,45,9,5,4,35,2
Kelp 50,Barium crown,3.24,79,630,-60,610,4.70,0.22,43,7,5,6,35,4
Linnet 82,Barium crown,3.48,73,670,-60,650,7.60,0.45,45,9,4,5,32,5
Mallow 36,Barium crown,3.33,77,630,-60,610,3.15,0.33,45,7,4,6,32,6
Nettle 65,Lanthanum,3.78,93,610,-60,590,5.70,0.60,15,31,0,0,13,41
Onyx 69,Lanthanum,3.62,100,680,-60,660,6.40,0.35,11,33,0,0,12,44
Plover 58,Lanthanum,4.01,101,590,-30,300,5.40,0.30,14,31,0,0,12,43
Quince 78,Lanthanum,3.73,105,675,-60,660,7.10,0.50,12,32,0,0,14,42
Raven 89,Flint,3.59,56,420,-60,400,8.30,0.40,45,2,1,6,0,46
Sable 105,Flint,3.97,61,460,-60,440,9.80,0.50,40,2,1,8,0,49
Thistle 78,Flint,3.34,50,420,-30,400,7.40,0.30,39,6,1,6,0,48
Vole 72,Flint,3.91,56,405,-60,390,6.60,0.45,43,2,1,7,0,47
Wren 5,Fused silica,2.19,71,895,-100,880,0.50,0.01,98,1,1,0,0,0
Yew 18,Fused silica,2.22,74,895,-60,880,1.70,0.08,98,1,1,0,0,0
