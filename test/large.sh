#!/bin/sh
# Runs the commands on catalogues far larger than a gallery's, in the shapes that cost the most.
set -eu

python3 - <<'END'
COUNT = 20000


def name(number):
    return "Holder " + "".join("abcdefghij"[int(digit)] for digit in str(number)) + "x"


def save(file, line, exhibitions=(), works=1):
    rows = "".join(f"exhibition: {year} | Salon | {lender}\n" for year, lender in exhibitions)
    with open(file, "w") as out:
        out.write(f"work: Pears\nline: {line}\n{rows}" * works)


numbers = range(COUNT)
save("many_works", "Ada, 1900; [Roux]. Ben, c. 1950.", works=COUNT)
save(
    "long_line",
    "; ".join(f"[{name(n)}]" if n % 3 else name(n) for n in numbers),
    [(1500 + n // 50, name(n)) for n in reversed(numbers)],
)
save("backward", "; ".join(f"{name(n)}, {2999 - n // 20}" for n in numbers))
save("one_name", ". ".join(f"Ada, {1000 + n // 20}" for n in numbers), [(2500, "Ada")] * COUNT)
save("joined", "; ".join(f"Ada, {1000 + n // 20}" for n in numbers), [("1000 to 2500", "Ada")] * COUNT)
save(
    "many_holes",
    ". ".join(f"{name(n)}, {1001 + n // 20}" for n in numbers),
    [(1000, "Otto")] + [(2500, "Otto")] * COUNT,
)
save(
    "phrases",
    "; ".join(f"sold to Dr. T. {name(n)}, {1000 + n // 20}" for n in numbers) + "; given to Ada, 2000",
    [(2500, "Otto")] * COUNT,
)
save("long_name", "Ada " + "sold by descent given İʼ " * COUNT + " " * 50 * COUNT + "Vane")
END

# Takes an exit code, the number of lines that match a pattern, that pattern, and a command.
check() {
  expected="$1 $2"
  pattern=$3
  shift 3
  code=0
  "$PROGRAM" "$@" > out || code=$?
  count=$(grep -c -- "$pattern" out || true)
  if [ "$code $count" != "$expected" ]; then
    echo "$*: exit code $code, and $count of '$pattern'"
    exit 1
  fi
}

check 0 20000 ': GAP\.' timeline many_works
check 0 13333 'Dealer, not owner' timeline long_line
check 1 20000 '\. Owner: ' timeline backward
check 0 20000 'more than one entry' timeline one_name
check 0 20000 'more than one entry' timeline joined
check 0 19999 '^  | direct transfer, by sale$' timeline phrases
check 0 1 '1\. Owner: Ada sold' timeline long_name

check 0 20000 'Both readers find the same' compare many_works
for catalogue in long_line backward one_name joined long_name; do
  check 0 1 'Both readers find the same' compare "$catalogue"
done
check 1 20001 'differs' compare phrases

# This has all of the catalogues' dates but the loans in 2500.
period='1000 to 2400'
check 1 20000 'Pears: UNDOCUMENTED' audit many_works "$period" --held-by Ada
check 1 13333 'Dealer, not owner' audit long_line "$period" --held-by Ada
check 1 1 'Its records contradict each other\.' audit backward "$period" --held-by Ada
check 1 20001 'No named owner between' audit many_holes "$period" --held-by Ada
check 1 20000 'lead: Otto lent it' audit phrases "$period" --held-by Ada
check 1 1 '1\. Owner: Ada sold' audit long_name "$period" --held-by Ada
