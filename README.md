# Glider Wing League

An HTTP service for a weekly design league, in which teams shape glider wings, buy a few tunnel
tests, and fly through weather that's announced only in outline.
