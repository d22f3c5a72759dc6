time,station,Ines Okafor,Martin Halloran,Priya Sandhu,Tomás Reyes,note
2026-11-08 20:18,Old Town Clinic,217,167,79,44,
2026-11-08 20:20,Old Town Market,179,137,41,28,
2026-11-08 20:25,Old Town Library,329,280,98,54,
2026-11-08 20:46,Harbour Library,309,174,75,49,
2026-11-08 20:50,Harbour School,359,209,62,45,
2026-11-08 20:51,Harbour Clinic,198,117,48,31,
2026-11-08 20:52,Old Town Chapel,414,309,90,56,
2026-11-08 20:54,Old Town Museum,277,251,76,48,
2026-11-08 21:00,University Gym,665,101,142,26,
2026-11-08 21:13,Old Town Depot,160,177,46,37,
2026-11-08 21:15,Harbour Gym,479,316,101,58,
2026-11-08 21:17,Old Town Gym,426,314,112,52,
2026-11-08 21:22,Harbour Market,214,1160,52,38,
2026-11-08 21:32,Harbour Pavilion,469,214,112,70,
2026-11-08 21:38,University Pavilion,382,54,73,18,
2026-11-08 21:59,Harbour Chapel,305,148,52,30,
2026-11-08 21:59,Harbour Museum,169,126,42,30,
2026-11-08 22:04,Harbour Market,214,160,52,38,misheard the first time
2026-11-08 22:05,University Market,631,70,125,24,
2026-11-08 22:13,University Clinic,226,36,56,10,
2026-11-08 22:14,Old Town School,215,182,46,26,
2026-11-08 22:28,University Chapel,560,60,124,21,
2026-11-08 22:35,University Depot,606,71,132,22,
2026-11-08 22:39,Mill Valley Pavilion,245,77,20,24,
2026-11-08 22:43,University Museum,429,78,120,23,
2026-11-08 22:49,Old Town Hall,383,289,87,68,
2026-11-08 22:51,Mill Valley Chapel,493,137,43,50,
2026-11-08 22:52,University Hall,391,77,114,24,
2026-11-08 22:53,Mill Valley Museum,251,65,18,22,
2026-11-08 22:57,Uplands Clinic,354,171,37,62,
2026-11-08 22:58,University School,654,82,147,33,
2026-11-08 23:08,Uplands Pavilion,592,201,37,80,
2026-11-08 23:17,Uplands Museum,281,130,23,48,
2026-11-08 23:18,Mill Valley Hall,302,97,33,28,
2026-11-08 23:19,Mill Valley Depot,413,102,47,45,
2026-11-08 23:19,Uplands Hall,495,168,36,76,
2026-11-08 23:27,Uplands School,263,71,18,25,
2026-11-08 23:28,Mill Valley Clinic,695,158,61,48,
2026-11-08 23:30,Uplands Market,564,191,39,98,
2026-11-08 23:38,Mill Valley Library,609,136,38,41,
2026-11-08 23:39,Uplands Chapel,192,91,16,32,
2026-11-08 23:45,University Library,388,77,91,26,
2026-11-08 23:45,Uplands Library,544,197,45,71,
2026-11-08 23:50,Harbour Depot,343,204,71,47,
2026-11-08 23:53,Old Town Pavilion,321,370,121,77,
2026-11-08 23:53,Mill Valley Gym,623,140,60,56,
2026-11-08 23:54,Mill Valley Market,262,71,23,22,
2026-11-09 00:07,Uplands Gym,1496,200,52,97,
2026-11-09 00:08,University School,82,654,147,33,two columns were swapped
2026-11-09 00:32,Uplands Depot,491,179,33,66,
2026-11-09 00:36,Harbour Hall,391,196,82,41,
2026-11-09 00:57,Mill Valley School,605,146,59,57,
