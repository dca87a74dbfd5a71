Newcastle
Edinburgh
Aberdeen
Fort William
Glasgow
Edinburgh
