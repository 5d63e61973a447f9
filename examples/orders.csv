order,customer,zip,city,item,description,quantity
1,17,80331,München,pen,"Fountain pen, black",2
2,23,90402,Nürnberg,ink,"Ink, royal blue",1
3,17,80331,München,ink,"Ink, royal blue",3
4,31,80331,München,pad,"",1
5,23,90402,Nürnberg,pen,"Fountain pen, black",1
6,17,80331,München,pen,"Fountain pen, black",4
6,17,80331,München,pen,"Fountain pen, black",4
7,31,80331,Muenchen,ink,"Ink, royal blue",2
8,23,90402,Nürnberg,clip,,5
9,17,80331,München,pad,"",2
10,23,90402,Nürnberg,ink,"Ink, royal blue",6
11,17,80331,München,clip,,1
