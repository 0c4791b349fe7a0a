// Retiring a bar that turns out, after a cut was agreed, to have been wrongly described.
