Edinburgh
Inverness
Glasgow
Fort William
* Aberdeen  # booked
Perth
Edinburgh
