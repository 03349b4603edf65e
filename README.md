# One More Viewing

A terminal game of narrowing vacation rentals and paying to inspect them, where the skill lies in
knowing when to stop looking.

Six families arrive in a season, and each gets a catalog of forty houses. A listing shows what the
house would be worth to them if it's poor, fair or great, and the odds of each. Pay its fee and you
find out. You score the value of the house that you book, less all the fees. Then an expert's search
of the same houses is set beside yours, each move is explained, and your score is split in three:

- **Par** is what the best play scores on that catalog, on average.
- **Judgment** is what your moves lost on average, given what you knew when you made them.
- **Luck** is the rest.

## Playing

    stet build
    tmp/main              # a new season
    tmp/main --seed 4821  # the same houses every time, to replay or to share

It needs a terminal of at least 80 columns by 24 rows, and saves nothing.

| Key | What it does |
|-|-|
| Space | Leaves the rules, which are the first screen. `?` brings them back. |
| ↑ ↓ | Chooses a house, or after a booking, a move to have explained |
| `v` or Enter | Pays to view the house |
| `b` | Books one of the houses that you've viewed |
| `r` `d` `l` `p` `s` `w` | Filters for room for the party, dogs, level access, a pool, a sea view, Wi-Fi |
| `u` | Hides the unseen houses that can't beat your best |
| `f`, `c`, `o` | Filters for the family's needs, clears the filters, changes the order |
| ← → | Switches between your moves and the expert's |
| `n`, `p`, `q` | Goes on to the next family, plays another season, quits |

## What's proved

- Viewing and booking never change a house's quality or its listing, and a viewing shows the truth.
- Of the hundred rolls that can decide a house, each outcome gets exactly as many as its odds say.
  That each house gets a fair roll of its own is only tested.
- A search's score is exactly the booked house's true value minus the fees of the houses that were
  viewed, and no house is charged twice. The season's total and the figures on the screen are only
  tested.
- The expert searches the same houses from scratch, and each of its moves is decided by the listings
  and the viewings that it has paid for by then, and nothing else.
- After its first viewing, the expert pays only for one that's expected to gain more than its fee.
  It stops only when there's none left, and books the best house that it saw.

## What's only tested

- That no way of searching beats the expert on average, and that par, judgment and luck are right.
  They're compared with a slow player that tries every possible search, on catalogs of up to five
  houses.
- That filters are free, and that the search screen gives away nothing about an unseen house.
- That the catalogs reward judgment: simple habits that ignore the fees lose over $100 a family.
- The screens and keys, including a whole season in the built program with every house viewed.
