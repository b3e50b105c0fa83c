# decisions

Keeps a team's numbered decisions, tracks which clauses later ones replace, and shows what was in force on any date.
