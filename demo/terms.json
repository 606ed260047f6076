{
  "averaging": {
    "fat": {"average": "volume_weighted", "collections": 3},
    "protein": {"average": "arithmetic", "collections": 3},
    "cells": {"average": "geometric", "collections": 4}
  },
  "bands": [
    {"name": "Premium", "min_fat": 4.35, "min_protein": 3.50, "max_cells": 200},
    {"name": "Standard", "min_fat": 4.00, "min_protein": 3.30, "max_cells": 250},
    {"name": "Reduced", "max_cells": 400}
  ]
}
