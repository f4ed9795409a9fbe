grower,kilograms
Te Puke Ridge,12000
Katikati Vines,8500
