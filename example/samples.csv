grower,grams,grade
Te Puke Ridge,103.7,1
Te Puke Ridge,110.4,1
Te Puke Ridge,117.8,2
Te Puke Ridge,109.6,1
Te Puke Ridge,104.1,1
Te Puke Ridge,91.7,1
Te Puke Ridge,106.5,1
Te Puke Ridge,109.7,2
Te Puke Ridge,116.8,1
Te Puke Ridge,77.5,1
Te Puke Ridge,94.7,1
Te Puke Ridge,123.9,2
Te Puke Ridge,108.0,1
Te Puke Ridge,98.3,1
Te Puke Ridge,93.0,1
Te Puke Ridge,102.6,1
Te Puke Ridge,132.4,1
Te Puke Ridge,90.2,1
Te Puke Ridge,120.5,2
Te Puke Ridge,91.7,2
Te Puke Ridge,86.5,1
Te Puke Ridge,102.1,1
Te Puke Ridge,110.2,1
Te Puke Ridge,114.6,1
Te Puke Ridge,124.5,1
Te Puke Ridge,109.4,1
Te Puke Ridge,88.6,reject
Te Puke Ridge,105.6,1
Te Puke Ridge,93.8,1
Te Puke Ridge,108.6,1
Te Puke Ridge,86.6,1
Te Puke Ridge,123.9,1
Te Puke Ridge,109.1,1
Te Puke Ridge,98.8,1
Te Puke Ridge,105.1,1
Te Puke Ridge,81.0,1
Te Puke Ridge,110.8,1
Te Puke Ridge,118.9,1
Te Puke Ridge,134.6,1
Te Puke Ridge,78.8,reject
Te Puke Ridge,116.1,reject
Te Puke Ridge,104.5,1
Te Puke Ridge,70.6,1
Te Puke Ridge,123.5,1
Te Puke Ridge,100.2,1
Te Puke Ridge,113.0,1
Te Puke Ridge,72.9,1
Te Puke Ridge,130.7,1
Te Puke Ridge,112.4,1
Te Puke Ridge,105.7,1
Te Puke Ridge,101.2,reject
Te Puke Ridge,110.0,1
Te Puke Ridge,104.5,1
Te Puke Ridge,108.4,1
Te Puke Ridge,99.0,1
Te Puke Ridge,94.8,1
Te Puke Ridge,103.3,1
Te Puke Ridge,158.6,1
Te Puke Ridge,105.4,reject
Te Puke Ridge,86.8,1
Te Puke Ridge,103.8,1
Te Puke Ridge,119.4,1
Te Puke Ridge,103.3,2
Te Puke Ridge,136.6,1
Te Puke Ridge,115.0,1
Te Puke Ridge,105.4,1
Te Puke Ridge,106.8,1
Te Puke Ridge,135.1,1
Te Puke Ridge,121.6,reject
Te Puke Ridge,94.0,1
Te Puke Ridge,121.9,1
Te Puke Ridge,89.4,1
Te Puke Ridge,95.9,1
Te Puke Ridge,103.3,2
Te Puke Ridge,132.4,1
Te Puke Ridge,81.6,1
Te Puke Ridge,110.0,1
Te Puke Ridge,81.2,1
Te Puke Ridge,89.3,1
Te Puke Ridge,82.9,2
Katikati Vines,123.1,reject
Katikati Vines,115.3,reject
Katikati Vines,114.6,2
Katikati Vines,112.8,1
Katikati Vines,140.3,1
Katikati Vines,112.3,1
Katikati Vines,103.3,1
Katikati Vines,101.4,2
Katikati Vines,117.3,2
Katikati Vines,118.3,1
Katikati Vines,122.7,1
Katikati Vines,111.4,1
Katikati Vines,131.6,2
Katikati Vines,103.0,1
Katikati Vines,110.2,2
Katikati Vines,104.4,1
Katikati Vines,97.8,1
Katikati Vines,120.5,1
Katikati Vines,101.6,2
Katikati Vines,106.6,1
Katikati Vines,126.8,1
Katikati Vines,128.6,1
Katikati Vines,147.4,1
Katikati Vines,119.0,1
Katikati Vines,101.9,1
Katikati Vines,112.8,1
Katikati Vines,118.9,reject
Katikati Vines,135.4,1
Katikati Vines,133.8,2
Katikati Vines,131.7,1
Katikati Vines,88.1,1
Katikati Vines,129.7,1
Katikati Vines,124.8,1
Katikati Vines,109.8,2
Katikati Vines,91.7,1
Katikati Vines,130.4,2
Katikati Vines,121.1,1
Katikati Vines,125.1,1
Katikati Vines,83.5,1
Katikati Vines,108.0,1
Katikati Vines,109.4,1
Katikati Vines,135.6,1
Katikati Vines,110.7,1
Katikati Vines,117.6,2
Katikati Vines,100.0,reject
Katikati Vines,138.4,1
Katikati Vines,107.3,1
Katikati Vines,97.3,2
Katikati Vines,82.5,1
Katikati Vines,124.2,2
Katikati Vines,122.1,1
Katikati Vines,95.5,1
Katikati Vines,119.0,1
Katikati Vines,102.0,1
Katikati Vines,124.7,1
Katikati Vines,121.4,1
Katikati Vines,129.6,1
Katikati Vines,108.1,1
Katikati Vines,111.9,1
Katikati Vines,112.1,2
Katikati Vines,127.0,1
Katikati Vines,138.1,1
Katikati Vines,120.2,2
Katikati Vines,117.5,1
Katikati Vines,126.2,reject
Katikati Vines,89.5,1
Katikati Vines,100.8,1
Katikati Vines,107.6,2
Katikati Vines,119.7,1
Katikati Vines,75.0,1
Katikati Vines,105.0,1
Katikati Vines,93.4,2
Katikati Vines,105.0,1
Katikati Vines,151.7,1
Katikati Vines,136.9,1
Katikati Vines,101.9,1
Katikati Vines,106.6,reject
Katikati Vines,136.9,2
Katikati Vines,103.9,1
Katikati Vines,126.5,1
