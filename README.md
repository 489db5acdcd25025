# ponmove
Moves ONUs between OLT ports through a rate-limited management API.
