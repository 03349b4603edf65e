# One More Viewing

A terminal game of narrowing vacation rentals and paying to inspect them, where the skill lies in
knowing when to stop looking.
