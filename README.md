# Canoes at the Wrong Lake

Replaces the availability check in an older Python rental book with an itinerary for each boat.
