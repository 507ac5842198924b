# Coins on a Paper Bridge

A trading game for the terminal, about when a pleated bridge will collapse.
