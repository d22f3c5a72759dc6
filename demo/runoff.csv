time,station,Ines Okafor,Martin Halloran,Priya Sandhu,Tomás Reyes,note
2026-11-08 20:11,Old Town Market,85,161,77,25,
2026-11-08 20:17,Old Town Hall,176,462,224,102,
2026-11-08 20:22,Old Town Chapel,196,379,168,86,
2026-11-08 20:24,Old Town Library,159,339,175,45,
2026-11-08 20:30,Harbour Clinic,96,185,78,30,
2026-11-08 20:41,Old Town Clinic,91,290,119,42,
2026-11-08 20:44,Harbour Depot,173,271,120,46,
2026-11-08 20:52,Harbour School,156,281,93,56,
2026-11-08 21:02,Harbour Library,143,314,127,48,
2026-11-08 21:13,Harbour Hall,222,435,146,57,
2026-11-08 21:14,Old Town Gym,139,428,173,65,
2026-11-08 21:14,University Pavilion,211,82,184,24,
2026-11-08 21:16,University Gym,311,149,272,39,
2026-11-08 21:39,Harbour Museum,82,171,79,32,
2026-11-08 21:39,University Museum,263,102,252,28,
2026-11-08 21:44,University Market,317,174,328,35,
2026-11-08 21:44,University Clinic,141,60,116,15,
2026-11-08 21:49,Harbour Market,115,267,100,44,
2026-11-08 21:59,Harbour Pavilion,210,402,208,84,
2026-11-08 22:10,University Chapel,325,149,288,31,
2026-11-08 22:19,Mill Valley Hall,233,141,78,48,
2026-11-08 22:23,Mill Valley Market,217,132,60,35,
2026-11-08 22:24,Mill Valley Clinic,443,330,156,75,
2026-11-08 22:36,Mill Valley Pavilion,150,110,46,34,
2026-11-08 22:40,University School,332,191,324,53,
2026-11-08 22:41,Mill Valley Library,392,243,133,92,
2026-11-08 22:42,Mill Valley School,402,306,120,67,
2026-11-08 22:43,University Library,218,111,221,31,
2026-11-08 22:43,University Hall,256,115,189,26,
2026-11-08 22:50,Old Town School,87,217,104,39,
2026-11-08 22:54,Mill Valley Gym,376,267,145,92,
2026-11-08 23:02,Uplands Market,350,317,77,109,
2026-11-08 23:06,Harbour Gym,260,342,204,92,
2026-11-08 23:09,Uplands Museum,161,211,44,67,
2026-11-08 23:18,Uplands Chapel,137,160,34,32,
2026-11-08 23:25,Mill Valley Museum,126,114,50,27,
2026-11-08 23:26,Mill Valley Depot,240,200,87,52,
2026-11-08 23:32,Harbour Chapel,134,257,104,42,
2026-11-08 23:38,Uplands School,117,169,29,50,
2026-11-08 23:39,Old Town Pavilion,187,446,167,60,
2026-11-08 23:43,Uplands Clinic,256,221,59,71,
2026-11-08 23:49,Mill Valley Chapel,299,217,125,65,
2026-11-08 23:49,Uplands Library,325,279,76,98,
2026-11-08 23:52,Old Town Depot,100,182,124,30,
2026-11-08 23:53,Old Town Museum,128,333,122,44,
2026-11-08 23:53,University Depot,309,182,241,40,
2026-11-08 23:55,Uplands Gym,360,329,83,133,
2026-11-09 00:05,Uplands Pavilion,360,333,98,120,
2026-11-09 00:24,Uplands Depot,247,378,71,109,
2026-11-09 00:25,Uplands Hall,309,264,67,107,
