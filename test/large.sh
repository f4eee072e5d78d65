#!/bin/sh
# Runs the commands on catalogues far larger than a gallery's, in the shapes that cost the most.
set -eu

python3 - <<'END'
COUNT = 20000


def name(number):
    return "Holder " + "".join("abcdefghij"[int(digit)] for digit in str(number)) + "x"


def save(file, line, exhibitions=(), works=1):
    rows = "".join(f"exhibition: {year} | Salon | {lender}\n" for year, lender in exhibitions)
    with open(file, "w") as out:
        out.write(f"work: Pears\nline: {line}\n{rows}" * works)


numbers = range(COUNT)
save("many_works", "Ada, 1900; [Roux]. Ben, c. 1950.", works=COUNT)
save(
    "long_line",
    "; ".join(f"[{name(n)}]" if n % 3 else name(n) for n in numbers),
    [(1500 + n // 50, name(n)) for n in reversed(numbers)],
)
save("backward", "; ".join(f"{name(n)}, {2999 - n // 20}" for n in numbers))
save("one_name", ". ".join(f"Ada, {1000 + n // 20}" for n in numbers), [(2500, "Ada")] * COUNT)
save("joined", "; ".join(f"Ada, {1000 + n // 20}" for n in numbers), [("1000 to 2500", "Ada")] * COUNT)
save(
    "many_holes",
    ". ".join(f"{name(n)}, {1001 + n // 20}" for n in numbers),
    [(1000, "Otto")] + [(2500, "Otto")] * COUNT,
)
save(
    "phrases",
    "; ".join(f"sold to Dr. T. {name(n)}, {1000 + n // 20}" for n in numbers) + "; given to Ada, 2000",
    [(2500, "Otto")] * COUNT,
)
save("long_name", "Ada " + "sold by descent given İʼ " * COUNT + " " * 50 * COUNT + "Vane")
END

# Takes a catalogue, the timeline's exit code, and a text with the number of lines that have it.
check() {
  "$PROGRAM" compare "$1" > out
  code=0
  "$PROGRAM" timeline "$1" > out || code=$?
  count=$(grep -cF -- "$3" out)
  [ "$code $count" = "$2 $4" ] || { echo "$1: exit code $code, and $count of '$3'"; exit 1; }
}

check many_works 0 ': GAP.' 20000
check long_line 0 'Dealer, not owner' 13333
check backward 1 '. Owner: ' 20000
check one_name 0 'more than one entry' 20000
check joined 0 'more than one entry' 20000
check long_name 0 '1. Owner: Ada sold' 1

# The readers differ on a line with phrases, so this one has its own check.
"$PROGRAM" timeline phrases > out
[ "$(grep -c '^  | direct transfer, by sale$' out)" = 19999 ] || { echo "phrases: timeline"; exit 1; }
code=0
"$PROGRAM" compare phrases > out || code=$?
[ "$code $(grep -c 'differs' out)" = "1 20001" ] || { echo "phrases: compare"; exit 1; }

# The same for an audit, whose period has all of their dates but the loans in 2500.
check_audit() {
  code=0
  "$PROGRAM" audit "$1" "1000 to 2400" --held-by Ada > out || code=$?
  count=$(grep -cF -- "$3" out)
  [ "$code $count" = "$2 $4" ] || { echo "$1: audit's exit code $code, and $count of '$3'"; exit 1; }
}

check_audit many_works 1 'Pears: UNDOCUMENTED' 20000
check_audit long_line 1 'Dealer, not owner' 13333
check_audit backward 1 'Its records contradict each other.' 1
check_audit many_holes 1 'No named owner between' 20001
check_audit phrases 1 'lead: Otto lent it' 20000
check_audit long_name 1 '1. Owner: Ada sold' 1
