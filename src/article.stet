// Makes the "a" or "an" before a figure agree with its number.

// Both are in lower case. The second is for a number that's spoken with a vowel first.
pub data Articles { first: Text, second: Text }
