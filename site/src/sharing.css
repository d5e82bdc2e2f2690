textarea { word-break: break-all }
