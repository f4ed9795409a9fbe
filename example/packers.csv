packer,rate
Aroha,70
Ben,55
Chloe,60
Deepak,65
Eru,50
Fetu,60
Grace,45
Hemi,70
Isla,55
Jun,60
