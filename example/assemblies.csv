assembly,part,quantity
City bike,City frame,1
City bike,Wheel,2
City bike,Saddle,1
Cargo bike,Cargo frame,1
Cargo bike,Wheel,3
Cargo bike,Saddle,1
Cargo bike,Cargo box,1
City frame,Steel tube,4
Cargo frame,Steel tube,9
Wheel,Spoke,36
Wheel,Rim,1
Wheel,Hub,1
Wheel,Tyre,1
