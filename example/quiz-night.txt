Last place, once again.
We knew every answer but
the ones that they asked.
