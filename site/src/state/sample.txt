The Drowned Commons

It is not true that the fen people welcomed the drainers.
The story that they did was put about by the Company’s own
pamphleteers, and it has been repeated ever since by his-
torians who never opened the parish books. Those books
tell of a careful, quarrelsome and surprisingly pros-
perous society, in which a widow with six geese had a
voice at the same meeting as the squire.

To the surveyor the marsh was waste. To those who lived
in it, it was larder, fuel store and highway at once. They
cut reed in January, turf in May and sedge in July, and they
seldom went hungry in the years when the upland harvest
failed. What they stood to lose was not merely an income but
a hard-won and jealously guarded inde-

41
---
42    THE DROWNED COMMONS

pendence, and they knew it. “We are not poor,” one peti-
tion begins, “but we shall be maid [sic] so.”

The Company’s answer was that drainage would make work for
all. Its ledgers show that the scheme did not raise wages in
any parish for which figures survive, although it doubled the
rents within a single generation. The new fields were self-
evidently richer than the old washes; the people who hoed
them, hired by the day and dismissed at the first frost, were
nothing of the kind.

Nor was resistance blind. The men who broke the sluice at
Withy Lode chose a night when the water could harm no cot-
tage, and they left the miller’s boat tied up safely on the
---
WATER AND RIGHT    43

far bank. The magistrates called it a riot—not without rea-
son—but it had the discipline of a court of law. Witnesses
couldn’t be found. The eel-catchers swore to a man that they
had been asleep, and the constable, whose brothers were eel-
catchers too, swore that he believed them.

We should be wary of making saints of them. The commons were
never open to everyone, and a stranger who set a trap there
could expect a ducking. Yet a right that is hedged about with
rules is still a right, and it was taken from people who had
neither sold it nor been asked. The land is dry now, and very
valuable, and it sinks a little further every year.
