# LICENSED FONT = proposed replacements, best first
Arial = Liberation Sans, OpenSymbol
Frutiger =
