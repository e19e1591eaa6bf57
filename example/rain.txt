It knows the way to Ancoats.
It knows which gutter sings.
It knows the back of every neck
    and other private things.

It knows we took the towpath
because the towpath's slow.
It knows whose hand went into whose
    coat pocket, years ago.

It knows about the bus stop,
the chips, the borrowed hat,
and how you said, "It's easing off,"
    and how we laughed at that.

It came to both our birthdays.
It came to help us move.
It drummed all night on our first roof
    as if it might approve.

It knows what your mum called me,
and what she calls me now,
and that she keeps a mug for me.
    It doesn't quite know how.

It's seen the whole of Sackville Street
in sequins, soaked right through,
and never once been asked to leave.
    It's local. We are too.

So leave the brolly by the door.
It's never been much use.
I only ever carried it
    to give us an excuse.

Come out. It's chucking down again.
The pavement's all aglow.
There's nothing we could tell the rain
    the rain does not yet know.
