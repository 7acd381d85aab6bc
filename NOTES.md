# Notes

## Open questions about the spec
- **What is the rule?** The spec gives no numbers. A crew chooses how many drives a clip needs and how many people have to keep them, and both default to 2.
- **May a card hold one of the required copies?** We say no, since a camera can format a card without asking.
- **What is a clip?** We take every regular file, sidecars and hidden files too, since formatting a card loses those as well.

## What must always hold
1. A clip is only removed while enough other copies are locked and have its exact bytes, however many people are clearing at once.
2. Hard links and two copies on one drive never count as two, and two drives that one person takes home never count as two keepers.
3. An unfinished copy never counts.
4. A card is only called safe to reuse when every clip on it qualifies.
5. Copying never overwrites footage, and never leaves part of a clip under a clip's name.
6. Asking for a report never changes anything.
