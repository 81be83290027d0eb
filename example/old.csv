address,type,at
dan@example.com,hard_bounce,2025-06-01T09:00:00Z
eve@example.com,unsubscribe,2025-07-01T09:00:00Z
