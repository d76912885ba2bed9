"""What the scripts in test/ and slow/ share. No script imports another.

mines         makes up sites
rules         judges a plan for a site
program       runs the built program, and splits up its report
reports       runs it, and checks every cell of its report
exact_search  finds the most that a mine can produce
"""
