#!/bin/sh
# A sheet that's already printed gets its key from its seed, so no seed's puzzle may ever change.
# If this fails, mend the code and not the checksums. They cover just the lists, the blanks and the
# given couples, so the wording and the key are free to change.
set -eu

# The arguments are the kind, the level and the number of couples.
checksum() {
  for seed in 0 1 2 3 42 271828 999999 -1 9223372036854775807; do
    "$PROGRAM" --kind "$1" --level "$2" --couples "$3" --seed "$seed"
  done | grep -E '^(  |Couples:)' | tr -s ' ' | cksum | cut -d ' ' -f 1
}

for couples in 4 5 6 7 8 9 10 11 12 13; do
  printf '%2d' "$couples"
  for kind in pairs rankings; do
    for level in easy medium hard; do
      printf ' %10s' "$(checksum "$kind" "$level" "$couples")"
    done
  done
  echo
done > made

# The columns are the couples, then easy, medium and hard pairs, and then the same for rankings.
diff - made <<END
 4  664314450 2296876177 2591059894 2187729038 3592066433 1747324667
 5 1347983004  376832337  976353312 4268287777 3648970475 3127983190
 6 2444395894 2665092803 3937552897  308593604 2208493253  127737867
 7 1880148029 2439654329 1427744309 1586249910 3289354260  528996890
 8 2983853675  897535741 2201544687 1147825467 2780334461  774299832
 9 2115500579 1419317489 3226438522 4038497348  573887639 4235496451
10 1158097366 2582806279 3298665991 3476736164  958596961 2085815043
11  386356071  596349390 2446286121 2823080170 2414137494 3454723442
12 2740946804 2543107197 1458867495   86782798 3436398411 2129459183
13 3836651896 1125535918  389755091 3558872512 2723984386 1140136177
END
