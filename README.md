# midway

Bounds and simulates real-time tasks that pause midway to wait for a device.
