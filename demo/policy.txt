# LICENSED FONT = proposed replacements | fallbacks, each best first
Arial = Liberation Sans | OpenSymbol
Frutiger =
