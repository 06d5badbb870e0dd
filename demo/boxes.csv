page,x,y,width,height,angle,code
1,363,129,379,23,1.5,(b)(6)
1,358,193,33,23,1.5,MINOR
1,278,276,358,23,1.0,§ 5.2(a)
1,538,470,255,23,1.5,(b)(4)
1,1030,568,124,42,1.5,DOB
1,588,655,271,23,1.5,(b)(7)(C)
