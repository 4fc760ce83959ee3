# narrator

Cuts, combines and publishes oral histories, and takes back what a narrator withdraws.
