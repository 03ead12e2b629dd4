workers ann bob
bob sends m1 to ann
ann receives m1
ann saves a1
ann sends m2 to bob
bob receives m2
bob saves b1
bob sends m3 to ann
ann receives m3
ann saves a2
ann sends m4 to bob
bob receives m4
ann crashes
