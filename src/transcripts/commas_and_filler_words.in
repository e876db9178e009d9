the
1,
the truth
to pass
and

quit,
