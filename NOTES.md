# Notes

## Open questions
- **What do the two services' APIs look like?** SPEC.md names no provider, so README.md sets out a
  small API for both. It supposes that the provider sends at most once for each idempotency key.
- **Should an unsubscribe stop account notices too?** It does here, because SPEC.md says that no
  submitted batch contains a suppressed address.
- **How many soft bounces are "repeated"?** Three within 30 days. They then suppress the address for
  good, because SPEC.md gives no way to clear anything but an unsubscribe.
- **Is `Ann@example.com` the same person as `ann@example.com`?** Not here, because SPEC.md leaves
  the local part unchanged. Most mail hosts disagree, so a complaint from one spelling doesn't stop
  mail to the other.

## Rules that must always hold
1. A submitted batch never contains an address whose normalized form is suppressed.
2. Every suppression from a pulled event is saved before any later batch is submitted.
3. A complaint outranks a hard bounce, which outranks an unsubscribe, which outranks repeated soft
   bounces. No event lowers a complaint to a weaker reason.
4. Signing up again clears only an unsubscribe, and only one that came before it.
5. Normalizing an address lowercases its domain, leaves its local part unchanged, and gives the same
   result when applied twice.
6. Everyone in a batch who isn't suppressed gets it, and nobody gets it twice.
