"""What the scripts in test/ and slow/ share. No script imports another.

mines         makes up sites
rules         judges a plan for a site
reports       runs the built program, and checks every cell of its report
exact_search  finds the most that a mine can produce
"""
