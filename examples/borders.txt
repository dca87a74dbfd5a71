# An upper triangle, from a continental atlas.
units: km
Glasgow    86   155   246
    Edinburgh   158   193
           Carlisle    95
                Newcastle
