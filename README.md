# record_highs
An updatable sequence that counts and indexes the items that beat everything before them, as seen
from any starting position in either direction.
