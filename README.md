# Misheard Order Codes

`ordercode` writes and decodes short order references, and guesses the original when one is misheard.
