# Independent Bridge Design Check

An HTTP service that compares a designer's and a checker's separate calculations, and directs their
discussion to the earliest quantities where they diverge.
