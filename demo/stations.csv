station,region,registered
Old Town School,Old Town,637
Old Town Library,Old Town,1082
Old Town Hall,Old Town,1367
Old Town Chapel,Old Town,1321
Old Town Gym,Old Town,1282
Old Town Market,Old Town,564
Old Town Clinic,Old Town,761
Old Town Depot,Old Town,620
Old Town Museum,Old Town,1007
Old Town Pavilion,Old Town,1279
Harbour School,Harbour,960
Harbour Library,Harbour,983
Harbour Hall,Harbour,1167
Harbour Chapel,Harbour,888
Harbour Gym,Harbour,1307
Harbour Market,Harbour,714
Harbour Clinic,Harbour,596
Harbour Depot,Harbour,999
Harbour Museum,Harbour,529
Harbour Pavilion,Harbour,1414
University School,University,1355
University Library,University,899
University Hall,University,943
University Chapel,University,1122
University Gym,University,1280
University Market,University,1285
University Clinic,University,502
University Depot,University,1212
University Museum,University,956
University Pavilion,University,772
Mill Valley School,Mill Valley,1238
Mill Valley Library,Mill Valley,1321
Mill Valley Hall,Mill Valley,734
Mill Valley Chapel,Mill Valley,1105
Mill Valley Gym,Mill Valley,1467
Mill Valley Market,Mill Valley,604
Mill Valley Clinic,Mill Valley,1423
Mill Valley Depot,Mill Valley,825
Mill Valley Museum,Mill Valley,531
Mill Valley Pavilion,Mill Valley,522
Uplands School,Uplands,526
Uplands Library,Uplands,1165
Uplands Hall,Uplands,1054
Uplands Chapel,Uplands,509
Uplands Gym,Uplands,1461
Uplands Market,Uplands,1402
Uplands Clinic,Uplands,890
Uplands Depot,Uplands,1202
Uplands Museum,Uplands,721
Uplands Pavilion,Uplands,1492
