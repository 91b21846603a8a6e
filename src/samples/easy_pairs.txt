Partners Who Will Stay (pairs, easy, 4 couples, seed -1)

Each dancer ranks possible partners, best first. An arrangement is stable if no
two dancers would both rather have each other than the partners they were given.
Give every dancer one partner from the other side, so that the arrangement is
stable. There is exactly one way.

Leaders    1st  2nd  3rd  4th
  Ada:     Quin Ola  Ned  Pia
  Ben:     Ned  Quin Pia  Ola
  Cal:     Pia  Ola  Quin Ned
  Dot:     Quin Ola  Ned  Pia

Followers  1st  2nd  3rd  4th
  Ned:     Ben  Cal  Ada  Dot
  Ola:     Dot  Ada  Cal  Ben
  Pia:     Dot  Cal  Ada  Ben
  Quin:    Ben  Dot  Ada  Cal

Key

1. Not Ben & Quin. Ben and Ned are each other's first choice, so Ben would leave Quin for Ned.
2. Not Ben & Pia. Ben and Ned are each other's first choice, so Ben would leave Pia for Ned.
3. Not Ben & Ola. Ben and Ned are each other's first choice, so Ben would leave Ola for Ned.
4. Not Cal & Ned. Ned and Ben are each other's first choice, so Ned would leave Cal for Ben.
5. Not Ada & Ned. Ned and Ben are each other's first choice, so Ned would leave Ada for Ben.
6. Not Dot & Ned. Ned and Ben are each other's first choice, so Ned would leave Dot for Ben.
7. Not Ada & Quin. Quin and Dot are each other's best choice left (step 1), so Quin would leave Ada for Dot.
8. Not Cal & Quin. Quin and Dot are each other's best choice left (step 1), so Quin would leave Cal for Dot.
9. Not Dot & Ola. Dot and Quin are each other's best choice left (step 1), so Dot would leave Ola for Quin.
10. Not Dot & Pia. Dot and Quin are each other's best choice left (step 1), so Dot would leave Pia for Quin.
11. Not Cal & Ola. Ola and Ada are each other's best choice left (steps 7, 9), so Ola would leave Cal for Ada.
12. Not Ada & Pia. Ada and Ola are each other's best choice left (steps 7, 9), so Ada would leave Pia for Ola.

Answer: Ada & Ola, Ben & Ned, Cal & Pia, Dot & Quin
