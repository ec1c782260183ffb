chapter,first_page,last_page,ceiling
The Harbor,1,14,30
The Storm,15,30,20
