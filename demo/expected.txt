Dr Ada Okafor left the Harbor Trust for Lisbon.
  Ada Okafor: loose_edges, as Dr Ada Okafor
  Harbor Trust: loose_edges, as the Harbor Trust

On Monday, Jordan met Ms Lindqvist at the Bank of Ghana.
  Jordan: wrong_label, as Jordan
  Lindqvist: loose_edges, as Ms Lindqvist
  Bank of Ghana: wrong_label_and_edges, as Ghana
  Monday: invented
  Bank: split from Bank of Ghana

Mr Tanaka flew from Oslo to Trinidad, Cuba, with the Red Cross. [Photo: Lee]
  Tanaka: loose_edges, as Mr Tanaka
  Oslo: missed
  Trinidad: loose_edges, as Trinidad, Cuba
  Cuba: merged into Trinidad, Cuba
  Red Cross: loose_edges, as the Red Cross

Scoring  Precision  Recall     F1
strict       0.091   0.091  0.091
lenient      0.636   0.636  0.636

Category               References  Predictions
correct                         1            1
loose edges                     6            6
wrong label                     1            1
wrong label and edges           1            1
merged                          1
missed                          1
split                                        1
invented                                     1
ignored                         0            1

Edge   Early  Exact  Late  Mean shift  Habit
start      5      1     0       -2.83  early
end        0      5     1        0.17  none

Label   Taken for  Times
org     place          1
person  place          1

Label          References  Predictions  Strict P  Strict R  Strict F1  Lenient P  Lenient R  Lenient F1
org                     3            3     0.000     0.000      0.000      0.667      0.667       0.667
person                  4            4     0.000     0.000      0.000      0.750      0.750       0.750
place                   4            4     0.250     0.250      0.250      0.500      0.500       0.500
macro average                              0.083     0.083      0.083      0.639      0.639       0.639
