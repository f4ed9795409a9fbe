order,size,grade,trays
Japan-114,33,1,1500
Japan-114,30,1,400
Spain-27,36,1,1400
Korea-8,25,1,900
Australia-52,36,2,100
