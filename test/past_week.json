{"assignments": [
  {"setup": {"device": "iPhone", "language": "Telugu", "payment": "UPI"}, "state": "failed"},
  {"setup": {"device": "Pixel", "language": "Telugu", "payment": "UPI"}, "state": "passed", "purpose": {"variation": 1}, "changed": ["payment"]},
  {"setup": {"device": "iPhone", "language": "Telugu", "payment": "Apple Pay"}, "state": "failed", "purpose": {"variation": 1}},
  {"setup": {"device": "Pixel", "language": "Hindi", "payment": "UPI"}, "state": "blocked"},
  {"setup": {"device": "Pixel", "language": "Hindi", "payment": "UPI"}, "state": "blocked"},
  {"setup": {"device": "Pixel", "language": "Hindi", "payment": "UPI"}, "state": "blocked"}
]}
