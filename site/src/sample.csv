Area,People in poverty 2014-2018,MOE,Residents 2014-2018,MOE,People in poverty 2019-2023,MOE,Residents 2019-2023,MOE,Median household income 2019-2023,MOE
Tract 101,1012,296,4120,388,1398,327,4236,402,34250,5120
Tract 102,846,251,3655,341,1127,305,3590,366,38900,6480
Tract 103,1105,318,4870,420,1462,342,5012,455,41320,4875
Tract 201,958,262,3310,305,612,198,3745,352,58760,7940
Tract 202,1034,287,3988,372,705,233,4402,398,63410,6215
Tract 203,671,204,2764,281,389,214,3120,330,71200,21850
Tract 301,262,131,5210,365,281,152,5344,381,118400,12630
Tract 302,318,140,4466,330,247,109,4521,342,104750,9870
Tract 401,702,226,4105,377,781,241,4188,390,55980,6340
Tract 402,590,205,3822,349,668,159,3760,361,60125,7105
Tract 403,455,172,2950,298,512,,3015,310,57300,8420
Tract 501,41,38,386,112,N,N,342,104,-,**
