One glove, left.
One earring, enormous.
One flask (soup).
Somebody's nerve, found
    behind the tea urn,
    hardly used.

Ask at the hatch.
