# The people and the pieces in this example are made up.
title: Canal Street Crumbs
subtitle: Issue 7, Winter
back: Made by members, on the office copier. Pass it on.
sheet: A4
flip: short edge
type-size: 11
share-pages: yes
mark-continued: yes

[contributor sam]
byline: Sam Tempest
name: Samira Okafor
contact: samira@example.org

[contributor jo]
byline: j.
name: Joanna Whitlock

[contributor kit]
byline: Anonymous
name: Kit Marlowe-Singh

[poem]
title: Things the Rain Knows
by: jo
file: rain.txt

[picture]
title: The Borrowed Hat
by: sam
caption: Still not given back.
height: 40

[spread picture]
title: Pride, from the Car Park Roof
by: kit, jo
caption: We could hear our own float before we saw it.

[story]
title: The Last Tram to Bury
by: sam
file: last-tram.txt

[poem]
title: Quiz Night
by: jo
file: quiz-night.txt

[picture]
title: Deirdre the Tea Urn
by: kit

[filler poem]
title: Lost Property
file: lost-property.txt

[filler picture]
title: Draw Your Own Banner
