# One crash pushes ann and bob back in turn. cy depends on neither.
workers ann bob cy
ann sends m1 to bob
ann saves a1
bob saves b1
bob receives m1
bob sends m2 to ann
ann receives m2
ann saves a2
ann sends m3 to bob
bob receives m3
bob saves b2
cy sends m4 to bob
ann sends m5 to cy
ann crashes
cy receives m5
bob receives m1
bob receives m4
bob saves b3
