# Sponsorship conflict clearance

An HTTP service that checks a football club's proposed sponsorships against the exclusive rights that
it has already sold, and runs the rounds in which current sponsors may match an offer.
