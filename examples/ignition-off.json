{"text": "Switch the ignition off, and keep the key with you.", "minutes": 1}
