# Climbing competition wall plan

An HTTP service where route setters share a wall plan across the rounds of a competition.
