# Notes

## Open questions about the spec
- **Are workers threads?** Taken as no. A worker is one request that runs a step at a time, and the
  command chooses who goes next, so any interleaving can be repeated. A step stands for the time
  during which a threaded tree would hold its page latches. Separate processes take turns.
- **Is "removing an empty page" one step or several?** Taken as two, which mirror a split's: the
  parent forgets the page, and then its left neighbor takes over its range.
- **When is a page full?** Taken as a number of keys, which is chosen when the store is created. So
  keys and values have no limit on their size.

## Rules that must always hold
1. Every key that I committed can be found between any two steps, with its latest value, and a key
   that I deleted stays deleted.
2. An unfinished split is posted to its parent exactly once, however many writers come across it.
3. An emptied page isn't reused while a paused search could still land on it.
4. A killed worker holds nobody up. The next writer to pass completes what it left unfinished.
5. A crash or a power cut loses no step that was reported, and leaves no step half done.
6. A damaged file is reported, and never read as if it were my data.
