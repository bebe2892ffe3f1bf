# The Astounding Instant Ice Chart

Tap one row of a CSV file and the rest freeze onto it by likeness, forming a branching crystal on a circus poster.
