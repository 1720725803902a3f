footer, ul {
  display: flex;
  flex-wrap: wrap;
  gap: 4px 14px;
}

footer {
  justify-content: space-between;
  padding: 4px 14px;
  border-top: 1px solid var(--border);
  color: var(--muted-foreground);
  font-size: 11.5px;
}

p, ul, li {
  margin: 0;
  padding: 0;
}

li, .key {
  display: flex;
  align-items: center;
  justify-content: center;
  gap: 5px;
}

.key {
  width: 20px;
  height: 13px;
  border-radius: 3px;
}

.drying { height: 7px; background: var(--drying-stripes) }
.inspection { background: #34495e; color: white; font-size: 9px }
.recorded { width: 13px; border-radius: 50%; background: #1e8449; color: white; font-size: 9px }
.hatched { background: repeating-linear-gradient(135deg, #d92d2070 0 3px, #e0ddd3 3px 7px) }
.clear-slot { border: 2px dashed var(--success-mark) }
.absent { border: 1px dashed var(--away); border-radius: 7px; background: #8b5cc920 }
.off-hours { border: 1px solid var(--border); background: var(--off-hours) }
