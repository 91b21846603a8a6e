Partners Who Will Stay (rankings, easy, 13 couples, seed 7, renamed)

Each dancer ranks possible partners, best first. An arrangement is stable if no
two dancers would both rather have each other than the partners they were given.
The couples shown here are stable. Fill in the blanks, so that each list names
everyone on the other side once. There is exactly one way.

Leaders    1st  2nd  3rd  4th  5th  6th  7th  8th  9th  10th 11th 12th 13th
  Ada:     Xan  Rex  Sam  Val  Tia  Ola  Quin Yui  Uma  Pia  Ned  Wes  Al
  Ben:     ___  Pia  Xan  Sam  Uma  Rex  ___  Tia  Yui  Val  Wes  Al   Ned
  Cal:     Sam  Val  Xan  Yui  Quin Pia  Uma  Ola  Ned  Tia  Rex  Al   Wes
  Dot:     Tia  Ned  Sam  Uma  Al   Xan  Ola  Quin Pia  Yui  Rex  Wes  Val
  Eli:     Pia  Rex  Uma  Val  Quin Tia  Sam  Ned  Yui  Al   Xan  Wes  Ola
  Fay:     Xan  Val  Tia  Ned  Pia  Yui  Wes  Al   Ola  Uma  Quin Rex  Sam
  Gus:     ___  Tia  Yui  Quin Xan  Rex  Sam  Uma  Al   Pia  Wes  ___  Val
  Hal:     Yui  Wes  Al   Quin Tia  Val  Ned  Pia  Rex  Ola  Xan  Uma  Sam
  Ida:     Rex  Wes  Pia  Yui  Quin Sam  Ned  Uma  Ola  Tia  Val  Al   Xan
  Jon:     ___  Uma  Tia  Quin Val  Ola  Ned  Rex  Pia  ___  Xan  Wes  Al
  Kit:     Xan  Pia  Yui  Quin Al   Sam  Val  Rex  Tia  Ned  Uma  Ola  Wes
  Lou:     ___  Ola  Sam  Tia  Ned  ___  Wes  Xan  Al   Val  Yui  Rex  Pia
  Theo:    ___  Val  Al   Ned  Pia  Xan  Yui  Sam  Wes  Uma  Tia  ___  Quin

Followers  1st  2nd  3rd  4th  5th  6th  7th  8th  9th  10th 11th 12th 13th
  Ned:     ___  Gus  Jon  Hal  Ida  Ada  Fay  Ben  Cal  Lou  Kit  Theo ___
  Ola:     Gus  Theo Ida  Jon  Kit  Ada  Ben  Fay  Dot  Lou  Hal  Cal  Eli
  Pia:     Eli  Cal  Theo Ada  Lou  Kit  Ben  Jon  Hal  Dot  Fay  Gus  Ida
  Quin:    Ben  Theo Gus  Ida  Jon  Dot  Lou  Hal  Cal  Eli  Fay  Kit  Ada
  Rex:     ___  Jon  Ben  Fay  Ida  Kit  ___  Lou  Cal  Eli  Hal  Dot  Gus
  Sam:     ___  Hal  Lou  Gus  Kit  Ben  Jon  Ida  Cal  Theo ___  Eli  Fay
  Tia:     ___  Jon  ___  Hal  Cal  Eli  Theo Ben  Ada  Fay  Ida  Kit  Gus
  Uma:     ___  ___  Gus  Ben  Hal  Lou  Fay  Kit  Cal  Eli  Ida  Ada  Theo
  Val:     Ben  Fay  Dot  Theo Hal  Jon  Gus  Cal  Ida  Kit  Ada  Eli  Lou
  Wes:     ___  Fay  Ben  ___  Ada  Jon  Eli  Cal  Kit  Theo Dot  Lou  Gus
  Xan:     ___  Theo Gus  Dot  Hal  Ada  Ida  Ben  Cal  Eli  Jon  Lou  ___
  Yui:     Jon  Kit  Fay  Gus  Ada  Cal  Lou  Dot  Eli  Ida  Theo Ben  Hal
  Al:      Jon  Ben  Kit  Dot  Lou  Eli  Fay  Ida  Cal  Gus  Theo Ada  Hal

Couples: Ada & Sam, Ben & Ola, Cal & Val, Dot & Al, Eli & Pia, Fay & Xan, Gus & Ned, Hal & Quin, Ida & Wes, Jon & Uma, Kit & Yui, Lou & Tia, Theo & Rex
