.agreed {
  inset-block: 1px;
  border: 1px dashed var(--away);
  border-radius: 9px;
  background: color-mix(in srgb, var(--away) 12%, transparent);
}

.needed, .doubled {
  overflow: hidden;
  color: white;
  font-size: 10px;
  font-weight: 600;
  line-height: 14px;
  text-align: center;
  white-space: nowrap;
}

.needed {
  inset-block: 3px;
  border-radius: 7px;
  background: var(--away);
}

.caught, .doubled { background: var(--alarm) }

.shared {
  position: relative;
  font-size: 11px;
  line-height: 14px;
}

.busy {
  inset-block: 4px;
  border-radius: 3px;
  background: light-dark(#a9b4b8, #59666b);
}

.doubled {
  inset-block: 0;
  border-radius: 3px;
}
