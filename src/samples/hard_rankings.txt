Partners Who Will Stay (rankings, hard, 6 couples, seed 2)

Each dancer ranks possible partners, best first. An arrangement is stable if no
two dancers would both rather have each other than the partners they were given.
The couples shown here are stable. Fill in the blanks, so that each list names
everyone on the other side once. There is exactly one way.

Leaders    1st  2nd  3rd  4th  5th  6th
  Ada:     Rex  Sam  Quin Ola  Pia  Ned
  Ben:     ___  Rex  ___  Quin Ola  Pia
  Cal:     ___  Quin Pia  ___  Sam  Ola
  Dot:     Pia  Rex  Ned  Sam  Ola  Quin
  Eli:     ___  Ned  Quin ___  Pia  Ola
  Fay:     ___  Quin ___  Rex  Sam  Ola

Followers  1st  2nd  3rd  4th  5th  6th
  Ned:     ___  Fay  Dot  ___  Ada  Eli
  Ola:     Eli  Ada  Fay  Cal  Dot  Ben
  Pia:     Ben  ___  Eli  Cal  ___  Ada
  Quin:    ___  Fay  Dot  Ada  Ben  ___
  Rex:     ___  Fay  Dot  ___  Ben  Ada
  Sam:     Fay  ___  Ben  Dot  Cal  ___

Couples: Ada & Ola, Ben & Sam, Cal & Pia, Dot & Rex, Eli & Quin, Fay & Ned

Key

1. Dot isn't Pia's 2nd choice. Dot ranks Pia above Rex. If Pia ranked Dot 2nd, above Cal, the two would leave their partners. So Pia ranks Fay 2nd and Dot 5th.
2. Cal isn't Quin's 1st choice. Cal ranks Quin above Pia. If Quin ranked Cal 1st, above Eli, the two would leave their partners. So Quin ranks Eli 1st and Cal 6th.
3. Ada isn't Sam's 2nd choice. Ada ranks Sam above Ola. If Sam ranked Ada 2nd, above Ben, the two would leave their partners. So Sam ranks Eli 2nd and Ada 6th.
4. Pia isn't Fay's 1st choice. Pia ranks Fay above Cal (step 1). If Fay ranked Pia 1st, above Ned, the two would leave their partners. So Fay ranks Ned 1st and Pia 3rd.
5. Sam isn't Eli's 1st choice. Sam ranks Eli above Ben (step 3). If Eli ranked Sam 1st, above Quin, the two would leave their partners. So Eli ranks Rex 1st and Sam 4th.
6. Eli isn't Rex's 1st choice. Eli ranks Rex above Quin (step 5). If Rex ranked Eli 1st, above Dot, the two would leave their partners. So Rex ranks Cal 1st and Eli 4th.
7. Rex isn't Cal's 1st choice. Rex ranks Cal above Dot (step 6). If Cal ranked Rex 1st, above Pia, the two would leave their partners. So Cal ranks Ned 1st and Rex 4th.
8. Cal isn't Ned's 1st choice. Cal ranks Ned above Pia (step 7). If Ned ranked Cal 1st, above Fay, the two would leave their partners. So Ned ranks Ben 1st and Cal 4th.
9. Ned isn't Ben's 1st choice. Ned ranks Ben above Fay (step 8). If Ben ranked Ned 1st, above Sam, the two would leave their partners. So Ben ranks Sam 1st and Ned 3rd.

Answer:

Leaders    1st  2nd  3rd  4th  5th  6th
  Ada:     Rex  Sam  Quin Ola  Pia  Ned
  Ben:     Sam  Rex  Ned  Quin Ola  Pia
  Cal:     Ned  Quin Pia  Rex  Sam  Ola
  Dot:     Pia  Rex  Ned  Sam  Ola  Quin
  Eli:     Rex  Ned  Quin Sam  Pia  Ola
  Fay:     Ned  Quin Pia  Rex  Sam  Ola

Followers  1st  2nd  3rd  4th  5th  6th
  Ned:     Ben  Fay  Dot  Cal  Ada  Eli
  Ola:     Eli  Ada  Fay  Cal  Dot  Ben
  Pia:     Ben  Fay  Eli  Cal  Dot  Ada
  Quin:    Eli  Fay  Dot  Ada  Ben  Cal
  Rex:     Cal  Fay  Dot  Eli  Ben  Ada
  Sam:     Fay  Eli  Ben  Dot  Cal  Ada
